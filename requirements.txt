# The glue uses only Python's standard library.
# files: src/charsets.py src/html_text.py src/mailboxes.py
