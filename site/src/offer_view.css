.link { font-size: inherit; }
