.lost { --portrait-size: 6rem; display: grid; place-content: center; justify-items: center; gap: 1.5rem; max-width: 36rem; min-height: 70dvh; margin-inline: auto; padding: 1rem; text-align: center }
