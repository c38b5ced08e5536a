# Annotation layers for poems

An HTTP service where translators define their own kinds of notes over poems and translations, and
then search by how those notes overlap and align.
