# Small Device Resource Finder

A CoAP discovery server, which answers `GET /.well-known/core` over UDP.
