p { margin: 0; }
span { white-space: nowrap; }
