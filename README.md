# probefinder

Finds and reads the temperature probes that hang from one wire in a grain silo.
