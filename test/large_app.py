#!/usr/bin/env python3
"""Takes a large app through its life with the built program, $PROGRAM, and the demo service.

The whole of it takes over a minute, so only slow/large_app.sh runs the later stages.
"""
import json
import os
import subprocess
import sys
import threading
import time
from pathlib import Path

sys.dont_write_bytecode = True
sys.path.insert(0, str(Path(__file__).resolve().parent.parent / "demo"))
from service import Service

PHRASES = 20_000
VERSIONS = ["1.0", "1.1", "2.0", "2.1", "3.0"]
LANGUAGES = ["ha", "ig", "yo"]

service = Service(int(os.environ["PORT"]))
environment = dict(os.environ, TRANSLATION_URL=os.environ["URL"], TRANSLATION_TOKEN="test")


def run(*arguments, exit_code=0):
    start = time.monotonic()
    command = [os.environ["PROGRAM"], *arguments]
    ran = subprocess.run(command, env=environment, capture_output=True, text=True, timeout=120)
    assert ran.returncode == exit_code, (arguments[:3], ran.returncode, ran.stderr[:1000])
    print(f"{' '.join(arguments[:3])}: {time.monotonic() - start:.1f} s")
    return (ran.stderr if exit_code else ran.stdout).splitlines()


def read(name):
    return json.loads(Path(f"phrases/{name}.json").read_text(encoding="utf-8"))


def write(name, texts):
    Path(f"phrases/{name}.json").write_text(json.dumps(texts), encoding="utf-8")


def english(prefix):
    return {f"{prefix}.{n}": f"Send {{amount}} to {{name}}, number {n}" for n in range(PHRASES)}


def translated(prefix, language):
    return {f"{prefix}.{n}": f"{{name}} ránṣẹ́ ₦{{amount}} {language} {n}" for n in range(PHRASES)}


def for_every_key(option, languages):
    return [word for key in english("new") for word in [option, f"{languages}:{key}"]]


def renaming(old_prefix, new_prefix):
    pairs = (f"{old_prefix}.{n}={new_prefix}.{n}" for n in range(PHRASES))
    return [word for pair in pairs for word in ["--rename", pair]]


def numbered(prefix, text):
    return {f"{prefix}.{n}": f"{text} {n}" for n in range(PHRASES)}


def statuses(prefix):
    phrases = service.catalog["phrases"]
    return {phrases[key]["status"] for key in english(prefix)}


def translate_and_ship():
    os.mkdir("phrases")
    write("en", english("old"))
    run("sync")
    for language in LANGUAGES:
        for key, text in translated("old", language).items():
            service.translate(key, language, text)
    run("sync")
    for version in VERSIONS:
        run("support", version, "phrases/en.json")
    assert len(run("versions")) == len(VERSIONS)


def rename_with_edits():
    """Every key is renamed, and every Igbo line is edited under its old key."""
    write("en", english("new"))
    write("ig", translated("old", "edited"))
    assert sum(line.startswith("renamed") for line in run("sync")) == PHRASES
    assert read("ha") == translated("new", "ha") and read("yo") == translated("new", "yo")
    assert read("ig") == translated("new", "edited")
    for version in VERSIONS:
        for language in LANGUAGES:
            assert read(f"versions/{version}/{language}") == translated("old", language)


def share_corrections():
    """Translators correct the Hausa under the new keys, and the Yoruba under the old ones."""
    assert len(run("links")) == PHRASES
    for prefix, language in [("new", "ha"), ("old", "yo")]:
        for key, text in translated(prefix, f"{language} corrected").items():
            service.translate(key, language, text)
    assert sum(line.startswith("shared") for line in run("sync")) == 2 * PHRASES
    for language in ["ha", "yo"]:
        corrected = f"{language} corrected"
        assert read(language) == translated("new", corrected)
        for version in VERSIONS:
            assert read(f"versions/{version}/{language}") == translated("old", corrected)


def revert_corrections():
    """Every correction is taken back, and then those lines are deleted. The Igbo has no way back."""
    [question] = run("sync", *for_every_key("--revert", "ha,ig,yo"), exit_code=2)
    assert question.count(" (ig)") == PHRASES and " (ha)" not in question and " (yo)" not in question
    listed = run("sync", *for_every_key("--revert", "ha,yo"))
    assert sum(line.startswith("reverted") for line in listed) == 2 * PHRASES
    for language in ["ha", "yo"]:
        assert read(language) == translated("new", language)
        assert read(f"versions/1.0/{language}") == translated("old", f"{language} corrected")
        write(language, {})


def restate_renames_and_unlink():
    """Stating the renames again changes nothing on the service."""
    revision = service.catalog["revision"]
    run("sync", *renaming("old", "new"))
    assert service.catalog["revision"] == revision
    assert run("unlink", "old.0") == ["unlinked  old.0"] and len(run("links")) == PHRASES - 1


def drop_versions():
    for version in VERSIONS:
        assert statuses("old") == {"legacy"}
        run("drop", version)
    assert statuses("old") == {"retired"} and statuses("new") == {"current"}
    run("sync")
    assert os.listdir("phrases/versions") == []


def reword_and_keep():
    """Every phrase is reworded, and every Yoruba line has a new edit. All the lines are then kept."""
    write("en", {key: f"{wording}." for key, wording in english("new").items()})
    write("yo", translated("new", "mended"))
    [question] = run("sync", exit_code=2)
    assert question.count(" (yo)") == PHRASES and " (ha)" not in question and " (ig)" not in question
    run("sync", *for_every_key("--keep", "ha,ig,yo"))
    run("sync")
    assert read("ha") == translated("new", "ha corrected")
    assert read("ig") == translated("new", "edited")
    assert read("yo") == translated("new", "mended")


def rename_over_two_syncs():
    """Every key is removed, and comes back under another name in a later sync."""
    write("en", {})
    run("sync")
    write("en", english("late"))
    [question] = run("sync", exit_code=2)
    assert question.count("new.") == PHRASES and question.count("late.") == PHRASES
    run("sync", *renaming("new", "late"))
    assert read("ha") == translated("late", "ha corrected")


def rename_with_the_same_english():
    """Every phrase has the same English, and is then renamed."""
    write("en", dict.fromkeys(english("late"), "Done"))
    run("sync")
    write("en", dict.fromkeys(english("done"), "Done"))
    run("sync", *renaming("late", "done"))
    assert sum(line.endswith('"Done"') for line in run("links")) == PHRASES


def overrule_renames():
    """Every Hausa line is edited, and every key is renamed again. A --rename overrules each."""
    write("en", numbered("done", "Done, number"))
    run("sync")
    write("ha", numbered("done", "An gama"))
    run("sync")
    write("en", numbered("last", "Done, number"))
    [question] = run("sync", *renaming("old", "last"), exit_code=2)
    assert question.count("for a later sync") == PHRASES


def stop_for_lost_edits():
    """Each phrase has another edit under its new key. Then its old one comes back, as in a merge."""
    under_old_keys = numbered("done", "An gama")
    under_new_keys = numbered("last", "An kammala")
    write("ha", under_old_keys | under_new_keys)
    [question] = run("sync", exit_code=2)
    assert question.count("done.") == PHRASES
    write("ha", under_new_keys)
    run("sync")
    write("ha", under_old_keys)
    [question] = run("sync", exit_code=2)
    assert question.count("done.") == PHRASES


# Each stage goes on from where the one before it left the app.
EARLY_LIFE = [
    translate_and_ship,
    rename_with_edits,
    share_corrections,
    revert_corrections,
    restate_renames_and_unlink,
]
LATER_LIFE = [
    drop_versions,
    reword_and_keep,
    rename_over_two_syncs,
    rename_with_the_same_english,
    overrule_renames,
    stop_for_lost_edits,
]


def main():
    threading.Thread(target=service.serve_forever, daemon=True).start()
    stages = EARLY_LIFE + LATER_LIFE if "--whole-life" in sys.argv else EARLY_LIFE
    for stage in stages:
        print(f"# {stage.__name__}")
        stage()


if __name__ == "__main__":
    main()
