From: bob@example.org

Second.
