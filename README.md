# Skills Day Stations

An HTTP service that runs the queue for a fire academy's practical exam. SPEC.md describes it.
