# Snapping tracks to streets

A TCP server that matches noisy location tracks to the streets of a made-up town.

    stet build
    tmp/main --listen 127.0.0.1:7070

Each message is one line of JSON. `{"type":"map"}` asks for the town's streets.
