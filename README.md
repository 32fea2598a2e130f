# Night Shift Call Figures

An HTTP service that rebuilds calls from phone events. SPEC.md describes it.
