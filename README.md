# yields

A Stet package that picks which waiting movements may proceed together. See SPEC.md.
