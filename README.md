# Studio takes and overdubs

An HTTP service that keeps a studio's raw recordings untouched, and serves any track as one
continuous file assembled from its chosen takes.
