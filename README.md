# Thesis printing and binding

A library that turns a thesis's page list into sheets and bound volumes, and quotes each copy.
