# Dating the Violet Windows

A TCP server for a bluffing game about the ages of a mansion's windowpanes.
