# Open Pit Outlines

A TCP server that finds the most valuable open pit in a block model. So far it answers one call at a
time.
