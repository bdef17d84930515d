# headroom
A library that tells a real-time kernel, written in C, whether a new periodic task can join without
making any task late.
