.set-aside li { flex-wrap: wrap; }
.set-aside li > div { flex-basis: 14rem; }
.set-aside small { white-space: normal; }
