From: ann@example.org

First.
