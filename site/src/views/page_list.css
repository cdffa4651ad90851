.page-list { --dialog-width: 44rem; }
