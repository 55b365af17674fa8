# Who Pays for the Mast

A web page, written in Stet, that shares a broadcast mast's costs among its tenants. See SPEC.md.
