.link { align-self: start; font-size: 0.9rem; white-space: normal; text-align: start }
