.beach-name { max-width: 13rem; white-space: normal; overflow-wrap: anywhere }

/* Each size has a fixed place, so that loading a cage doesn't move the list that's below. */
.beach-sacks { display: grid; grid-template-columns: repeat(auto-fill, minmax(min(17rem, 100%), 1fr)); gap: .25rem 1rem }
