# Concrete pour sequence guide

An HTTP service that tells a viaduct crew where each arriving load of concrete should go.
