# The glue uses only Python's standard library.
# files: src/addresses.py src/charsets.py src/headers.py src/html_text.py src/mailboxes.py
