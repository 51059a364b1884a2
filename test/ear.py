"""Writes down the notes in a recording, from its samples alone."""
import cmath
import math

BEAT = 0.4  # seconds
SILENCE = 0.001
AUDIBLE = 0.02

# The winds' vibrato goes 7 cents either way, and a semitone is 100.
IN_TUNE_CENTS = 10


def spectrum(samples):
    """The Fourier transform of a power of two of samples."""
    if len(samples) == 1:
        return samples
    even, odd = spectrum(samples[::2]), spectrum(samples[1::2])
    turned = [cmath.exp(-2j * math.pi * k / len(samples)) * it for k, it in enumerate(odd)]
    return [a + b for a, b in zip(even, turned)] + [a - b for a, b in zip(even, turned)]


def partials(samples, rate):
    """The frequencies that stand out, from the lowest up."""
    size = 8192
    tapered = [it * math.sin(math.pi * i / len(samples)) ** 2 for i, it in enumerate(samples)]
    strengths = [abs(it) for it in spectrum(tapered + [0.0] * (size - len(tapered)))[: size // 2]]
    floor = max(strengths) / 8
    for k in range(1, len(strengths) - 1):
        if strengths[k] > floor and strengths[k - 1] < strengths[k] >= strengths[k + 1]:
            # The true peak is at the top of a parabola through these three.
            a, b, c = map(math.log, strengths[k - 1 : k + 2])
            yield (k + (a - c) / (2 * (a - 2 * b + c))) * rate / size


def is_overtone(frequency, fundamental):
    return abs(1200 * math.log2(frequency / fundamental / round(frequency / fundamental))) < 40


def midi_number(frequency):
    """Such as "69". A note that's out of tune gets a fraction, and so matches no answer."""
    height = 69 + 12 * math.log2(frequency / 440)
    is_in_tune = abs(height - round(height)) * 100 <= IN_TUNE_CENTS
    return str(round(height)) if is_in_tune else f"{height:.2f}"


class Recording:
    def __init__(self, rate, left, right):
        self.rate = rate
        self.samples = [(a + b) / 2 for a, b in zip(left, right)]
        self.peaks = [max(map(abs, left)), max(map(abs, right))]

    def between(self, start, end):
        return self.samples[round(start * self.rate) : round(end * self.rate)]

    def level(self, start, end):
        samples = self.between(start, end)
        return math.sqrt(sum(it * it for it in samples) / len(samples))

    def first_sound(self):
        """When the silence ends, or None if it never does."""
        return next((i / self.rate for i, it in enumerate(self.samples) if abs(it) > SILENCE), None)

    def pitches(self, start, end):
        """Such as "60+62". A note that lies on another's overtone is hidden by it."""
        fundamentals = []
        for frequency in partials(self.between(start, end), self.rate):
            if not any(is_overtone(frequency, lower) for lower in fundamentals):
                fundamentals.append(frequency)
        return "+".join(map(midi_number, fundamentals))

    def dictation(self, start):
        """A word for each beat: the pitches that start on it, "-" if they're held, "." for a rest."""
        words, held = [], None
        while start + BEAT <= len(self.samples) / self.rate:
            level = self.level(start + 0.1, start + 0.3)
            if level < AUDIBLE:
                held = None
                words.append("." if level < SILENCE else "faint")
            else:
                pitches = self.pitches(start + 0.1, start + 0.3)
                is_fresh = self.level(max(0, start - 0.02), start) < level / 2
                words.append(pitches if is_fresh else "-" if pitches == held else f"late:{pitches}")
                held = pitches
            start += BEAT
        return " ".join(words)
