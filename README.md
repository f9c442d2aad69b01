# Analog synthesizer voice board

A binary TCP server that stands in for a board of analog oscillators, so that its editor can be
written before the hardware arrives. [PROTOCOL.md](PROTOCOL.md) has the frames.
