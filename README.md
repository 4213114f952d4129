# Edited Log Review Desk

An HTTP service where auditors review the edits that carriers made to their drivers' duty logs. SPEC.md describes it, and NOTES.md lists its rules.
