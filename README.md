# Attempt Order Desk

An HTTP service that runs the lifting order at a weightlifting meet. SPEC.md describes it.
