# Finding the Recorder's Rhythm

A TCP collector that locks onto repeating frames in a raw bit stream, and recovers their measurements. So far it keeps layouts.
