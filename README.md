# Blind coffee tasting flights
An HTTP service that uses odd-cup-out trials to check whether a delivery tastes like its sample.
