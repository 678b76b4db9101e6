# Treatment Consent Record

An HTTP service where conservators propose treatments for regions of an artwork, and collect the consent and reviews that they need before work can begin.
