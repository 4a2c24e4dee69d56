# Steady Live Captions

A Stet package that turns a speech recognizer's changing guesses into caption lines that hold still.
