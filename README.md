# Lamp Channel Mixer

A command that solves the drive levels for the whites of a five-color lamp. SPEC.md has the brief.
