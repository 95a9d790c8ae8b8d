# Steady Seasons

An HTTP archive of webcam pictures, which selects smooth time-lapse sequences from them.
