# Chiptune Jam Hub

A broker that copies live notes from keyboards to sound boxes with very few voices.

    stet build
    tmp/main --listen 127.0.0.1:9000
