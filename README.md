# savemerge

Absorbs a guest's game into an existing player's save, once.
