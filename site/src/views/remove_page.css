/* A disabled button would hide the rest of a double click from the guard. */
button:disabled { pointer-events: none; }
