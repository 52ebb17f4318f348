# Open Pit Outlines

A TCP server that finds the most valuable open pit in a block model. It answers several prices at once.
