"""Writes to the database by psql, for more rows than the routes could add in time."""
import os
import subprocess

TABLES = ["title", "volume", "volume_title", "hold", "loan"]


def psql(statements):
    """Runs the statements as one transaction, as another program would."""
    command = ["psql", "-q1", "-v", "ON_ERROR_STOP=1", "-o", os.devnull, "-f", "-", os.environ["DATABASE_URL"]]
    subprocess.run(command, input=statements, text=True, check=True)


def restore(statements):
    """Loads rows as pg_restore does, without the database's rules."""
    tables = ["title", "volume", "volume_title", "hold"]
    off, on = ["".join(f"alter table {table} {verb} trigger user;" for table in tables) for verb in ["disable", "enable"]]
    psql(f"{off} {statements}; {on}")


def stop_counting_rows():
    """Otherwise Postgres would count them within a minute, and hide a slow plan."""
    for table in TABLES:
        psql(f"alter table {table} set (autovacuum_enabled = false)")


def count_rows():
    psql(f"analyze {', '.join(TABLES)}")


def numbered_titles(library, count):
    """Returns the statement that adds a new depot's first titles, each named by its id."""
    return f"""
        insert into title (library_id, record_number, name, search_text)
          select {library}, n, n, n from generate_series(1, {count}) n"""


def large_depot(library):
    """Returns the statements that add a million titles, of which 1 to 600,000 have a copy each."""
    return f"""
        {numbered_titles(library, 1_000_000)};
        insert into volume (barcode, owner_id, tray)
          select 'single-' || n, {library}, 'T' from generate_series(1, 600000) n;
        insert into volume_title select 'single-' || n, n, 0 from generate_series(1, 600000) n"""


def add_copies(library, barcodes, titles, state="shelved"):
    """Adds volumes that each hold all of the titles, and are shelved, withdrawn or out."""
    listed = f"unnest(array{barcodes}::text[]) barcode"
    withdrawn_at, due_at = ["now()" if state == name else "null" for name in ["withdrawn", "out"]]
    psql(f"""
        insert into volume (barcode, owner_id, tray, withdrawn_at, due_at)
          select barcode, {library}, 'T', {withdrawn_at}, {due_at} from {listed};
        insert into volume_title
          select barcode, id, at from {listed}, unnest(array{titles}) with ordinality work (id, at);
        insert into loan (barcode, title_id, library_id, reader, due_at)
          select barcode, {titles[0]}, {library}, 'ann', now() from {listed} where {due_at} is not null""")
