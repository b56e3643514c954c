#guest-list { outline: none }
