.walk { position: fixed; inset: 0; outline: none; }
