# Uploads from a moving scooter
A UDP server that keeps couriers' photo uploads alive as their phones change network addresses.
