// Finds damaged gear teeth in vibration that was recorded while the engine's speed wandered.
