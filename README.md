# Fixed Width Glyph Workshop

A TCP editing console for a pixel typeface. Build it with `stet build`, and then:

    tmp/main --port 7070 --data data
    nc 127.0.0.1 7070

Type `help` for the commands.
