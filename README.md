# Nutrient tank dose advice

A UDP server that tells a dosing controller how to bring a lettuce tank closer to its nutrient targets.

    stet build
    tmp/main --listen 127.0.0.1:9000 --tables tables.json
