# The glue uses only Python's standard library.
# files: src/addresses.py src/alternatives.py src/charsets.py src/headers.py src/html_text.py
# files: src/mailboxes.py src/parts.py src/quote_marks.py
