# Underwater Recorder Listening Rota

An HTTP service that sets listening schedules for moored sound recorders. SPEC.md describes it.
