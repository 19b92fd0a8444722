# splitcheck

Finds purchase orders that together exceed their approvers' authority. See SPEC.md.
