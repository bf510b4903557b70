# The glue uses only Python's standard library.
# files: src/html_text.py
