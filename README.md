# Land the Tihai

A tabla student's composer for the terminal. It finds the starts and gaps that bring a phrase, played three times, home on sam.

    stet build
    tmp/main
