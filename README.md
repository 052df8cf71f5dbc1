# Turbine Lockout Board

An HTTP service that records technicians' personal safety locks on wind turbines. SPEC.md says what it's for.
