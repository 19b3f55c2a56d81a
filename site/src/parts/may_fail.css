/* The line makes it stand out on paper that's printed without colour. */
.may-fail { display: block; margin-top: 0.5rem; padding-inline-start: 0.5rem; border-inline-start: 3px solid; }
