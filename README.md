# Cooldown Recipe Review

An HTTP service that reviews a dilution refrigerator's cooldown recipe against the plant's valve map, and keeps the safe ones for the operators.
