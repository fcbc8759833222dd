# Sunday Night Wrestling
Book a neighborhood wrestling show whose audience remembers every betrayal.

    stet build && tmp/main
