header { padding: 0.75rem 1rem }
