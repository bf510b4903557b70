# Form Letter Sorter

Groups incoming mail by campaign, and brings forward what each writer added. See SPEC.md.
