# flatnet

Turns a circuit drawing of several sheets into one flat list of parts and connected pins.
