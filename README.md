# Control Tower Sightline Model

An HTTP service where airport designers edit one model of buildings, towers and runway points, and learn whose changes hide which parts of the runways.
