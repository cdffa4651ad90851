.all-neighbors { --dialog-width: 48rem; }
.link { height: auto; text-align: start; white-space: normal; overflow-wrap: anywhere; }
