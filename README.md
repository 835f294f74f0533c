# The Unbroken Brooms

A TCP game about taming flying brooms that learn your habits. SPEC.md has the brief.
