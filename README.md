# Robot Sighting Fusion

A teammate node that combines robots' estimates of where the balls are. A robot sends a report over TCP, as one line of JSON, and gets the shared map back.
