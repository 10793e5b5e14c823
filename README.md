# Audit Log Custody Tracker

An HTTP service that reconciles what servers say they logged with what archives received.
