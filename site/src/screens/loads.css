header p { margin: 0; }
