# protoplan

Threads a test program through as few prototype refrigerators as it can.
