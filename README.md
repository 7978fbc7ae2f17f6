# Puppets Lent Onward

A lending service for Javanese shadow puppet companies. It's an HTTP API on Postgres.
