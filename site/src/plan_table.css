/* This is the width at which the data table turns its rows into cards. */
.size-on-card { display: none }
@container (max-width: 48rem) { .size-on-card { display: inline } }
