# Block Order Allocations

An HTTP service on Postgres that divides the partial fills of a combined order among a firm's funds,
and checks brokers' confirmations against the result.
